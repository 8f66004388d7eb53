// Steps an imagined worker's sleep pressure and body clock through a roster.

must only panic explicitly

import ./calendar
import ./roster
import ./worker
