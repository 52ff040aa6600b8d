stet 55

// The caller of a rescan names the recording, which can be anywhere. Nothing is ever written.
limits
  may read anything
