import ./material { Material }

test "the heap is tightly packed, and its pebbles barely overlap" {
  expect pebbles.size == rock_count
  outermost = pebbles[rock_count - 1]
  covered = pebbles.sum(pebble => pebble.radius.powi(2)) / outermost.offset.length().powi(2)
  expect 0.78 < covered < 0.9

  for a, first in pebbles {
    for second in pebbles[..a] {
      expect (first.offset - second.offset).length() > 0.97 * (first.radius + second.radius)
    }
  }
}

test "pebbles are listed from the center outward, so that materials form layers" {
  for index in 1..rock_count {
    expect pebbles[index - 1].offset.length() <= pebbles[index].offset.length()
  }
}

// Each layer's material and number of rocks, from the center outward.
fn layers(moon: Moon) -> List<(Material, Int)> {
  var found = List<(Material, Int)>()
  for index in 0..rock_count {
    material = moon.material_at(index)
    if found.is_empty() or found[found.size - 1].0 != material { found.push((material, 0)) }
    found[found.size - 1].1 += 1
  }

  found
}

test layers {
  :pearl      => [(:clay, 90), (:ice, 270)]
  :lychee     => [(:iron, 90), (:ice, 270)]
  :bonbon     => [(:ice, 140), (:clay, 220)]
  :apricot    => [(:iron, 110), (:sulfur, 250)]
  :gobstopper => [(:iron, 40), (:clay, 80), (:sulfur, 110), (:ice, 130)]
}

expect Material.all.map(material => Moon.gobstopper.count_of(material)) == [130, 110, 80, 40]
expect Material.all.map(material => Moon.lychee.count_of(material)) == [270, 0, 0, 90]
