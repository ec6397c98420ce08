// Answers the layout's two questions about a part: what it needs, and how it fits a given extent.
import parallel
import ./component { Component }
import ./geometry { Axis, Segment }
import ./plain/ink { Ink }
import ./plain/shape { Extent, Rulers, Shape, Snapping }
import ./shape as fast
import ./snap { Search }
import ./source { Part }

// What's known of each part before any character is laid out.
pub type Library {
  pub readonly shapes: List<Shape>,
  pub readonly tight: List<List<Extent>>,
  enclosures: List<Enclosure?>,
  searched: List<fast.Shape>,
}

// A part's shape with its room. Its snappings suit the plain shape too, which has the same lines.
data Enclosure { shape: fast.Shape, room: Segment }

// A part alone, or with an inner extent that its room has to hold.
pub data Job { part: Size, inner: Extent? }

// `is_forced` means that no faultless snapping was found.
pub data Fit { snapping: Snapping, is_forced: Bool }

// A search costs far more than a drawing, and the same ones recur in many characters, so each core
// keeps its answers here. An answer doesn't depend on what was asked before it.
pub type Workbench {
  searches: Map<(Size, Bool), (Search, Map<fast.Extent, List<fast.Extent>>)> = Map(),
  fits: Map<(Job, Extent), Fit> = Map(),
  pub inks: List<Ink> = [],
}

pub fn Library.new(parts: [Part]) -> Library {
  shapes = parallel.map(parts, part => Shape(Component(part.strokes)))
  searched = parallel.map(shapes, shape => fast.Shape(shape.component))
  tight = parallel.map(searched, shape => {
    var search = Search(shape)
    search.tight_extents(snap.nothing).map(extent => plain_extent(extent))
  })

  enclosures = parallel.filled_by(parts.size, part => {
    parts[part].room.map(room => Enclosure {
      shape: fast.Shape(shapes[part].component.with_room(room)),
      room,
    })
  })

  Library { shapes, tight, enclosures, searched }
}

pub fn Library.room(self, part: Size) -> Segment { @enclosure(part).room }

fn Library.enclosure(self, part: Size) -> read Enclosure {
  @enclosures[part] else panic("a description only encloses with a part that has a room")
}

fn Library.shape(self, job: Job) -> read fast.Shape {
  if job.inner is none { @searched[job.part] } else { @enclosure(job.part).shape }
}

fn plain_extent(extent: fast.Extent) -> Extent {
  Extent { width: extent.width, height: extent.height }
}

fn fast_extent(extent: Extent?) -> fast.Extent {
  extent.map(given => fast.Extent { width: given.width, height: given.height }) else snap.nothing
}

pub fn Workbench.new() -> Workbench { Workbench {} }

// Returns the job's tight extents. One that can't be drawn at any size will be flagged, and gets
// an estimate, so that it still has a fair share.
pub fn Workbench.needs(edit self, library: Library, job: Job) -> List<Extent> {
  if job.inner is none and not library.tight[job.part].is_empty() { return library.tight[job.part] }

  inner = fast_extent(job.inner)
  edit kept = @searches.get_or_insert_by(
    (job.part, job.inner is none),
    () => (Search(library.shape(job)), Map()),
  )
  tight = kept.1.get_or_insert_by(inner, () => kept.0.tight_extents(inner))
  if tight.is_empty() {
    [plain_extent(kept.0.least(inner))]
  } else {
    tight.map(each => plain_extent(each))
  }
}

pub fn Workbench.fit(edit self, library: Library, job: Job, extent: Extent) -> Fit {
  if @fits.get((job, extent)) is some(known) { return known }

  edit kept = @searches.get_or_insert_by(
    (job.part, job.inner is none),
    () => (Search(library.shape(job)), Map()),
  )
  found = kept.0.fit(fast_extent(job.inner), fast_extent(extent), edit kept.1)
  var snapping = Snapping { columns: [0; 101], rows: [0; 101] }
  [across, down] = library.shape(job).rulers
  for stop, x in across.coordinates { snapping.columns[x] = found.columns[stop] }
  for stop, y in down.coordinates { snapping.rows[y] = found.rows[stop] }
  fit = Fit { snapping, is_forced: found.is_forced }
  @fits[(job, extent)] = fit
  fit
}
