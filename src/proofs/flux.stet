// Why a FluxMeter's readings depend only on its stream, and not on how that was cut.

part of flux

// Where the hop that's being filled begins.
spec fn FluxMeter.hop_start(self) -> Int { @stream.size - (@hop() - @missing) }

spec fn FluxMeter.band_in(self, magnitudes: [F32]) -> [F32] {
  require magnitudes.size == @analyzer.magnitude_count()

  magnitudes[@analyzer.lead..@analyzer.lead + @analyzer.bin_count]
}

// Later samples don't change a whole frame.
proof fn bands_stay(stream: [i16], more: [i16], middle: Int, hop: Hop, bins: Bins) {
  require middle + hop <= stream.size

  claim hop_at(stream + more, middle, hop) == hop_at(stream, middle, hop)
  claim identical(band_at(stream + more, middle, hop, bins), band_at(stream, middle, hop, bins))
}

proof fn hops_count(size: Int, more: Int, hop: Int) {
  require size >= 0, more >= 0, hop > 0, size % hop + more <= hop

  spec ends_hop = size % hop + more == hop

  claim (size + more) / hop == size / hop + if ends_hop { 1 } else { 0 }
  claim (size + more) % hop == if ends_hop { 0 } else { size % hop + more }
}

proof fn readings_stay(stream: [i16], more: [i16], hop: Hop, bins: Bins) {
  claim stream_readings(stream, hop, bins).is_prefix_of(stream_readings(stream + more, hop, bins))

  prove every n in 0..stream.size / hop - 1 {
    identical(
      reading_at(stream + more, (n + 1) * hop, hop, bins),
      reading_at(stream, (n + 1) * hop, hop, bins),
    )
  } by {
    bands_stay(stream, more, (n + 1) * hop, hop, bins)
    bands_stay(stream, more, (n + 1) * hop - 2 * hop, hop, bins)
  }
}
