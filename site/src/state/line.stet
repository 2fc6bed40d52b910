import json { Json }
import time
import ../input/source { Source }
import ../sheet/heading { Heading }

// All that the clerk has entered for one trolleybus line.
pub data Line {
  heading: Heading = Heading {},
  valid_from: time.Date? = none,
  source: Source = Source {},
}

// The lines by their ids. There's always one to show.
pub data Lines { by_id: Map<Text, Line> } where by_id.size > 0
pub Lines is Json
