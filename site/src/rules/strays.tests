import ./helpers { set_up }
import ./listing

test "a planned channel is a stray unless a list has its settings, or it talks with the host" {
  (loaded, scene) = set_up("HOME, 151, , 151", "A, 155, , 155\nWX, 162.55", 2)
  (line, expected) = each(
    ("MOVED, 151, , 151", 0),
    ("COPY, 162.55", 0),
    ("TALKS, 155, , 155, 100", 0),
    ("DEAF, 155, 100, 155", 1),
  )

  var edited = copy loaded
  expect edited.program(2, listing.read(line).channels[0].channel)
  expect strays_in(edited, scene).size == expected
}
