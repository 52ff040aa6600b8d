// Detects the onsets of bird calls in a field recorder's stream of samples.

import ./src/detector

pub type Detector = detector.Detector
