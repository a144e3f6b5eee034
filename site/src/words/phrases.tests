import ../rules/breeds { Breed }

test "a joint is named by its row, and by the side that its branch grows on" {
  (ox, nodder) = (Breed.ox.frame(), Breed.nodder.frame())
  expect joint_name(ox, :part(:fore, 3)) == "right front paw"
  expect joint_name(ox, :part(:hind, 2)) == "left hind paw"
  expect joint_name(nodder, :part(:fore, 2)) == "front rung"
  expect joint_name(nodder, :part(:hind, 3)) == "right runner"
  expect joint_name(Breed.stag.frame(), :part(:back, 9)) == "right antler"
}
