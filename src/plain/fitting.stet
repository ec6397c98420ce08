// Answers the layout's two questions about a part: what it needs, and how it fits a given extent.
import parallel
import /src/component { Component }
import /src/geometry { Axis, Segment }
import ./ink { Ink }
import ./ruler { Gap }
import ./shape { Extent, Rulers, Shape, Snapping }
import ./snap
import ./source { Part }

// What's known of each part before any character is laid out.
pub type Library {
  pub readonly shapes: List<Shape>,
  pub readonly tight: List<List<Extent>>,
  enclosures: List<Enclosure?>,
}

// A part's shape with its room. Its snappings also suit the part alone, which has the same lines.
data Enclosure { shape: Shape, room: Segment }

// A part alone, or with an inner extent that its room has to hold.
pub data Job { part: Size, inner: Extent? }

// `is_forced` means that no snapping was found, even without the differences in length.
pub data Fit { snapping: Snapping, is_forced: Bool }

// A search costs far more than a drawing, and the same ones recur in many characters, so each core
// keeps its answers here. An answer doesn't depend on what was asked before it.
pub type Workbench {
  tight: Map<Job, List<Extent>> = Map(),
  fits: Map<(Job, Extent), Fit> = Map(),
  pub inks: List<Ink> = [],
}

pub fn Library.new(parts: [Part]) -> Library {
  shapes = parallel.map(parts, part => Shape(Component(part.strokes)))
  tight = parallel.map(shapes, shape => {
    var inks = List<Ink>()
    snap.tight_extents(shape, shape.rulers, edit inks)
  })

  enclosures = parallel.filled_by(parts.size, part => {
    parts[part].room.map(room => Enclosure {
      shape: Shape(shapes[part].component.with_room(room)),
      room,
    })
  })

  Library { shapes, tight, enclosures }
}

pub fn Library.room(self, part: Size) -> Segment { @enclosure(part).room }

fn Library.enclosure(self, part: Size) -> read Enclosure {
  @enclosures[part] else panic("a description only encloses with a part that has a room")
}

fn Library.shape(self, job: Job) -> read Shape {
  if job.inner is none { @shapes[job.part] } else { @enclosure(job.part).shape }
}

fn Library.rulers(self, job: Job) -> Rulers {
  var rulers = copy @shape(job).rulers
  if job.inner is some(inner) {
    room = @room(job.part)
    for axis in Axis.all {
      rulers.keep(axis, Gap {
        from: room.low(axis),
        to: room.high(axis),
        pixels: inner.along(axis) - 1,
      })
    }
  }

  rulers
}

pub fn Workbench.new() -> Workbench { Workbench {} }

// Returns the job's tight extents. One that can't be drawn at any size will be flagged, and gets
// an estimate, so that it still has a fair share.
pub fn Workbench.needs(edit self, library: Library, job: Job) -> List<Extent> {
  tight = @tight_extents(library, job)
  if tight.is_empty() { [library.rulers(job).least()] } else { tight }
}

pub fn Workbench.fit(edit self, library: Library, job: Job, extent: Extent) -> Fit {
  if @fits.get((job, extent)) is some(known) { return known }

  rulers = library.rulers(job)
  tight = @tight_extents(library, job)
  var found = snap.within(library.shape(job), rulers, extent, tight, edit @inks)
  if found is none and not library.shape(job).long_and_short.is_empty() {
    lenient = library.shape(job).without_lengths()
    tighter = snap.tight_extents(lenient, rulers, edit @inks)
    found = snap.within(lenient, rulers, extent, tighter, edit @inks)
  }

  fit = Fit { snapping: found else snap.force(rulers, extent), is_forced: found is none }
  @fits[(job, extent)] = fit
  fit
}

fn Workbench.tight_extents(edit self, library: Library, job: Job) -> List<Extent> {
  if job.inner is none { return library.tight[job.part] }
  @tight.get_or_insert_by(
    job,
    () => snap.tight_extents(library.shape(job), library.rulers(job), edit @inks),
  )
}
