test "each job's bytes and result come out in order, however many rounds it takes" (count: u8) {
  jobs = List.filled_by(count, job => job)
  var written = List<u8>()
  results = stream(
    jobs,
    (job, edit out) => {
      out.add_number(job)
      out.add_fragment(fragment<8>(","))
      job
    },
    bytes => written.extend(bytes),
  )

  expect results == jobs and written.utf8_lossy() == jobs.map(job => "{job},").join("")
}
