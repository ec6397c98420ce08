// Components for the other modules' tests.
import ./component { Component, Stroke }
import ./geometry { Point }

// Reads strokes such as "0,0 0,100; 0,0 100,0".
pub fn strokes_of(text: Str) -> List<Stroke> {
  text.split(';').map(stroke => stroke.words().map(word => {
    [some(x), some(y)] = word.split(',').map(number => number.to_int()) else panic("not a point")
    Point { x, y }
  }))
}

pub fn drawn(text: Str) -> Component { Component(strokes_of(text)) }

// 日
pub const sun = "0,0 0,100; 0,0 100,0 100,100; 0,50 100,50; 0,100 100,100"

// 木
pub const tree = "0,30 100,30; 50,0 50,100; 50,30 0,85; 50,30 100,85"

// Generated strokes use a coarse grid, so that they often meet, overlap and line up.
pub type Tick = Int where 0 <= it <= 4
pub type Scribble = List<(Tick, Tick, Tick, Tick)> where 1 <= it.size <= 5

pub fn scribbled(scribble: Scribble) -> List<Stroke> {
  scribble.map(((x0, y0, x1, y1)) => {
    stroke: Stroke = [Point { x: 25 * x0, y: 25 * y0 }, Point { x: 25 * x1, y: 25 * y1 }]
    stroke
  })
}
