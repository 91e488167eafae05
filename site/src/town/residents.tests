import ./homes { find_home }
import ./samples { board_of }
import ./survey { survey }

fn is_housed_by(resident: Resident, text: Str) -> Bool {
  find_home(resident.meaning(), survey(board_of([(:quay, 0, text)])), none) is not none
}

test "a cat and a dog are in the same boat, however they sit in it" {
  expect is_housed_by(
    :noah,
    each("cat on dog in boat", "dog under cat in boat", "cat in dog in boat"),
  )
  expect not is_housed_by(:noah, each("cat in boat, dog in boat", "cat, dog in boat"))
}
