import json { Json }
import time
import ../input/source { Source }
import ../sheet/heading { Heading }

// All that the clerk has entered for one trolleybus line.
pub data Line {
  heading: Heading = Heading {},
  valid_from: time.Date? = none,
  source: Source = Source {},
}

pub Line is Json
