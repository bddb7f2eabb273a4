// The vents and doors that let the sea in.
import ./loading { Height }
import ./ships { Metres }

// The offset is as the plan gives it, to starboard.
pub data Opening { name: Text, height: Height, offset: Metres }
