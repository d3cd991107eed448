// Story files for tests to write. These types are kept apart from the ones that story.stet reads,
// so that a test notices if a setting's name changes there. A setting that's none is left out.
import json { Json }

pub data Place { x: F64, y: F64, at: F64? = none }
pub type Source = resting(Place) | moving(List<Place>)

pub data Shape {
  name: Text,
  outline: Text,
  allowance: F64,
  hold: F64? = none,
  release: F64? = none,
  threshold: Int? = none,
  at: F64? = none,
}

pub data Draft {
  width: Int,
  height: Int,
  grid: Int,
  fps: Int? = none,
  length: F64? = none,
  preroll: F64? = none,
  source: Source,
  shapes: List<Shape>,
}

pub Source is Json { tag = :untagged }
pub Draft is Json

pub fn resting(x: F64, y: F64) -> Source { :resting(Place { x, y }) }

pub fn Draft.text(self) -> Text { json.encode(self) }
