const star = Kind { color: "green", shape: "star" }
const first_stars = Lot { glaze: "green-1", shape: "star" }
const second_stars = Lot { glaze: "green-2", shape: "star" }

fn ten_stars() -> Panel { Panel("Fountain", Map.of_pairs([(star, 10)])) }

test "a panel reserves what it lacks from its own glaze batch, and nothing from another" {
  var panel = ten_stars(), leftovers: Leftovers = store.Table()
  leftovers.put(first_stars, 7)
  leftovers.put(second_stars, 50)
  panel.reserve(star, edit leftovers)
  expect panel.missing() == 10

  panel.set_glaze("green", "green-1")
  panel.reserve(star, edit leftovers)
  expect panel.missing() == 3 and not panel.is_complete()
  expect leftovers.all().to_list() == [(second_stars, 50)]

  leftovers.put(first_stars, 5)
  panel.reserve(star, edit leftovers)
  expect panel.is_complete() and leftovers.get(first_stars) == 2
}

test "released pieces go back to the lot that they came from" {
  var panel = ten_stars(), leftovers: Leftovers = store.Table()
  leftovers.put(first_stars, 10)
  panel.set_glaze("green", "green-1")
  panel.reserve(star, edit leftovers)
  panel.release(star, 4, edit leftovers)
  expect panel.missing() == 4 and leftovers.all().to_list() == [(first_stars, 4)]
}
