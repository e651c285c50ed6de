import ../tests/helpers/samples { key_of, marked, written }

fn five_bars() -> Parts {
  Parts.new(marked(right: "c d | e | c d | f | g", left: "CE - | D | CE - | - | G"))
}

// Plays the letters, with a long pause at each ",". Returns the drills that they complete, each as
// its first onset and its last bar.
fn completed(playing: Str, parts: Parts = five_bars()) -> List<(Size, Int)> {
  var fits = begun_by(parts, key_of(playing[0])), spacing = Spacing.after_pause
  for letter in playing.bytes[1..] {
    if letter != ',' {
      fits = fits.filter_map(fit => fit.after(parts, key_of(letter), spacing))
    }

    spacing = if letter == ',' { :after_long_pause } else { :after_pause }
  }

  fits.filter(fit => fit.is_complete()).map(fit => (fit.drill.first_onset, fit.drill.last_bar))
}

test "either hand may begin, and a chord's notes may come in any order" {
  expect completed(each("e,D,eD", "D,e,De")) == [(2, 2)]
}

test "a drill isn't complete until its last pass is" {
  expect completed(each("e,D", "e,D,e", "cde,CED,CEcd")) == []
}

test "each pass begins after a long pause, and may have more of them inside it" {
  expect completed(each("eD,eD", "e,DeD")) == []
  expect completed("cd,e,C,ED,c,CEd,eD") == [(0, 2)]
}

test "like passages both fit, until the last pass carries on" {
  expect completed("cd,CE,CEcd") == [(0, 1), (3, 3)]
  expect completed("cd,CE,CEcdf") == [(3, 3)]
}

test "a drill is at most four bars" {
  expect completed("ecdfg,DCEG,eDCEcdfgG") == [(2, 5)]
  expect completed("cdecdfg,CEDCEG,CEcdeDCEcdfgG") == []
}

test "each hand needs notes in the passage, but not in every bar" {
  expect completed("fg,G,fgG") == [(5, 5)]
  expect completed("f,G,f") == []
}

test "a score that isn't marked has no drills" {
  expect completed("c,c,c", Parts.new(written("c"))) == []
}
