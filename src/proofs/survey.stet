// What a survey's scratch space holds on the way from samples to readings.

part of survey

spec fn Survey.is_range_of(self, range: BinRange, bins: Bins) -> Bool {
  range.start - @analyzer.lead == bins.first - @analyzer.first_bin()
    and range.count == bins.last - bins.first + 1
    and @analyzer.lead <= range.start <= @analyzer.lead + @analyzer.bin_count - range.count
}

// What the analyzer measures at a place in its output.
spec fn Survey.magnitude_at(self, sound: [i16], frame: Int, place: Int) -> F32 {
  opaque

  magnitude(
    hop_at(sound, frame * @hop(), @hop()),
    hop_at(sound, (frame + 1) * @hop(), @hop()),
    @analyzer.first_bin() + place - @analyzer.lead,
  )
}

spec fn Survey.has_magnitudes(self, magnitudes: [F32], sound: [i16], frame: Int) -> Bool {
  magnitudes.size == @analyzer.magnitude_count()
    and every place in @analyzer.lead..@analyzer.lead + @analyzer.bin_count {
      identical(magnitudes[place], @magnitude_at(sound, frame, place))
    }
}

// Whether the columns have the 16 frames from `first`, of the `count` that there are.
spec fn Survey.has_columns(self, columns: [Column], sound: [i16], first: Int, count: Int) -> Bool {
  columns.size == @analyzer.magnitude_count()
    and every place in @analyzer.lead..@analyzer.lead + @analyzer.bin_count {
      every k in 0..min(lanes, count - first) {
        identical(columns[place].magnitudes[k], @magnitude_at(sound, first + k, place))
      }
    }
}

spec fn Survey.has_rises(self, columns: [Column], sound: [i16], first: Int, count: Int) -> Bool {
  columns.size == @analyzer.magnitude_count()
    and every place in @analyzer.lead..@analyzer.lead + @analyzer.bin_count {
      every k in max(2 - first, 0)..min(lanes, count - first) {
        identical(
          columns[place].squared_rises[k],
          squared_rise(
            @magnitude_at(sound, first + k, place),
            @magnitude_at(sound, first + k - 2, place),
          ),
        )
      }
    }
}

// Whether a column is the one after `last`, and has one bin of 16 frames that are `width` apart.
spec fn follows(column: Column, last: Column, magnitudes: [F32], bin: Int, width: Int) -> Bool {
  0 <= bin < width and magnitudes.size == lanes * width and every k in 0..lanes {
    before = if k < 2 { last.magnitudes[k + lanes - 2] } else { column.magnitudes[k - 2] }
    identical(column.magnitudes[k], magnitudes[k * width + bin])
      and identical(column.squared_rises[k], squared_rise(column.magnitudes[k], before))
  }
}

spec fn has_sums(row: Row, band: Int, bins: [Column], frame: Int) -> Bool {
  0 <= band < bank_size
    and 0 <= frame < lanes
    and identical(row[band], ordered_sum(terms_of(bins, frame)).sqrt())
    and identical(row[bank_size + band], ordered_sum(terms_of(bins, lanes + frame)).sqrt())
}

proof fn sums_are_readings(
  survey: Survey,
  columns: [Column],
  sound: [i16],
  first: Int,
  count: Int,
  band: Int,
  k: Int,
  row: Row,
) {
  require survey.has_columns(columns, sound, first, count),
    survey.has_rises(columns, sound, first, count)
  require 0 <= band < survey.bins.size, 0 <= k < min(lanes, count - first), first >= 0

  range = survey.bands[band]
  own = columns[range.start..range.start + range.count]
  (hop, bins) = (survey.hop(), survey.bins[band])
  middle = (first + k + 1) * hop

  require has_sums(row, band % bank_size, own, k)

  claim has_reading(row, band, sound, middle, hop, bins)

  now = band_at(sound, middle, hop, bins)
  before = band_at(sound, middle - 2 * hop, hop, bins)
  prove every i in 0..range.count {
    identical(now[i], survey.magnitude_at(sound, first + k, range.start + i))
      and identical(before[i], survey.magnitude_at(sound, first + k - 2, range.start + i))
  }

  prove identical(terms_of(own, k), now.map(bin => bin * bin))
  if first + k >= 2 {
    prove identical(
      terms_of(own, lanes + k),
      range_list(0, now.size).map(i => squared_rise(now[i], before[i])),
    )
  }

  unfold has_reading(row, band, sound, middle, hop, bins)
}

// Numbers the 32 sums: the levels', and then the fluxes'.
type Item = Int where 0 <= it < 2 * lanes

spec fn Sums.item(self, k: Item) -> F32 {
  if k < lanes { @levels[k] } else { @fluxes[k - lanes] }
}

spec fn terms_of(bins: [Column], k: Item) -> [F32] { bins.map(bin => bin.terms().item(k)) }

spec fn are_folded(sums: [Sums; 8], width: Int, bins: [Column], first: Int) -> Bool {
  width <= 8 and every i in 0..width {
    every k: Item {
      identical(sums[i].item(k), folded(terms_of(bins, k), first + 4 * i, 4 * width))
    }
  }
}
