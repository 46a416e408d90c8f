// Photos that are partly transparent.
import server/scenarios
import /src/color
import /src/finish { Finish }
import /src/main { both_met, nude_target, outcome, rose_target, run_on, two_shades, with_inputs }
import /src/scene { Dot, crimson }
import ./disk { saved_pixels }
import ./drawing { gray, strip, white }

test "haze around a cut-out doesn't move the lipstick off its target" with scenarios {
  haze = color.with_alpha(each(color.opaque(0xf0, 0xeb, 0xe6), 0), each(1, 20, 128, 249))
  var hazy = strip.draw((x, _) => if x < 20 { crimson } else { haze })
  if each(false, true) { hazy.low_bytes = hazy.pixels }

  with_inputs(two_shades, () => {
    ended = run_on(hazy, strip.flat(white))
    for (path, target) in [("out/01-rose.png", rose_target), ("out/02-nude.png", nude_target)] {
      expect saved_pixels(path)
        == hazy.pixels.map(pixel => color.with_alpha(target, u8(pixel >> 24)))
    }

    expect ended.exit_code == 0 and ended.stdout == both_met
  })
}

test "a cut-out's own alpha as the mask leaves no fringe of the old shade" with scenarios {
  alphas = List.filled(20, u8(255)) + [192, 128, 64] + List.filled(37, u8(0))
  cut_out = strip.draw((x, _) => color.with_alpha(crimson, alphas[x]))
  with_inputs(two_shades, () => {
    for levels in [alphas, List.filled(60, u8(255))] {
      ended = run_on(cut_out, strip.draw((x, _) => gray(levels[x])))
      expect ended.exit_code == 0 and ended.stdout == both_met
      for (path, target) in [("out/02-nude.png", nude_target), ("out/01-rose.png", rose_target)] {
        expected = strip.draw((x, _) => {
          color.with_alpha(if x < 23 { target } else { crimson }, alphas[x])
        })

        expect saved_pixels(path) == expected.pixels
      }
    }
  })
}

test "any cut-out's own alpha gives the picture and report that a white mask does" (
  finish: Finish,
  target: u32,
  seed: u16,
) with scenarios {
  all = scene.dots(seed)
  with_inputs("a,{color.hex(target)},{finish.name}\n", () => {
    expect outcome(all.map(dot => Dot { ..dot, coverage: dot.alpha() }), false, _ => false)
      == outcome(all.map(dot => Dot { ..dot, coverage: 255 }), false, _ => false)
  })
}

test "a partly transparent pixel's color changes no other pixel, average or flag" (
  finish: Finish,
  target: u32,
  seed: u16,
  is_deep: Bool,
) with scenarios {
  all = scene.dots(seed)
  with_inputs("a,{color.hex(target)},{finish.name}\n", () => {
    first = outcome(all, is_deep, _ => false)
    second = outcome(all, is_deep, dot => dot.alpha() < 250)
    expect first.ended == second.ended
    for y, row in all.rows {
      for x, dot in row {
        expect second.pixels.at(x, y) >> 24 == dot.alpha()
        if dot.alpha() >= 250 { expect first.pixels.at(x, y) == second.pixels.at(x, y) }
      }
    }
  })
}

test "none of a pixel's old color is left where the mask covers as much as its alpha" (
  finish: Finish,
  target: u32,
  seed: u16,
  is_deep: Bool,
) with scenarios {
  all = scene.dots(seed)
  with_inputs("a,{color.hex(target)},{finish.name}\n", () => {
    // A deep photo's low bytes keep every pixel here from being fully transparent.
    changed = outcome(all, is_deep, dot => {
      (dot.alpha() > 0 or is_deep) and dot.alpha() < 250 and dot.coverage >= max(dot.alpha(), 1)
    })

    expect changed == outcome(all, is_deep, _ => false)
  })
}
