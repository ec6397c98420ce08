// Reads the files that a command is given. One that can't be read counts as a mistake in the input.
import cli
import io
import /src/source { Mistakes, Source, mistake }
import ./outcome { LostOutput }

pub type Files = List<cli.File> where it.size > 0

pub fn read_bytes(file: cli.File) -> List<u8> fails Mistakes {
  io.read(file.path()) catch e { fail mistake("{e}") }
}

pub fn read(files: Files) -> Source fails Mistakes {
  source.parse(files.map(file => source.File(file.text(), read_bytes(file))))
}

// This is for a command that's about to replace `outputs`.
pub fn read_refusing_outputs(files: Files, outputs: [Path]) -> Source {
  input = read(files)
  for file in files {
    if outputs.any(path => io.is_same_file(file.path(), path)) {
      fail mistake("the output would replace {file.text()}")
    }
  }

  input
}

// This is for a build that another has overtaken. A pipe would seem empty the second time.
pub fn reread_refusing_pipes(files: Files) -> Source {
  for file in files {
    if io.stat(file.path()) is some(found) and found.kind != :file {
      fail LostOutput {
        message: "another build was saved meanwhile, and {file.text()} can't be read again",
      }
    }
  }

  read(files)
}
