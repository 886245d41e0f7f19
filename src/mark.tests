import ./guitars { electric }
import ./tensions { strings }

fn sharp_by(cents: F64) -> Hertz { 110.0 * F64(2.0).pow(cents / 1200.0) }

test "a mark moves once its string is over five cents from its pitch there, however slowly" {
  way = each(1.0, -1.0)
  mark = Mark { pitch: 110.0 }.after(4000, sharp_by(3.0 * way)).after(-500, sharp_by(4.9 * way))
  expect mark == Mark { pitch: 110.0, offset: 3500 }
  expect mark.after(each(0, 100), sharp_by(5.1 * way)) == Mark { pitch: sharp_by(5.1 * way) }
}

test "a step is only shortened on its way out" {
  way = each(1, -1)
  mark = Mark { pitch: 110.0, offset: 8000 * way }
  expect mark.shorten(4500 * way, max_unheard) == 1000 * way
  expect mark.shorten(4500 * way, 4500) == 0
  expect mark.shorten(-100 * way, each(4500, max_unheard)) == -100 * way
}

test "README.md gives the load that can go unheard on each of a light set's strings" {
  degrees = F64(max_unheard) / 100.0
  expect strings.map(i => (degrees * electric().wire(i).max_tension_per_degree()).to_fixed(1))
    == ["8.0", "6.2", "4.7", "7.0", "4.0", "2.4"]
}
