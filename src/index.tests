// These tests call the real C code, in a temporary folder.
import tasks
import ./samples { digest }

fn create_store() { samples.create_index(grants.writable("store"), []) }

fn store(digests: [Digest]) {
  expect DigestIndex.add(grants.writable("store"), digests) is :ok
}

fn remove(digests: [Digest]) {
  expect DigestIndex.remove(grants.writable("store"), digests) is :ok
}

fn open_store() -> Index { Index.open(grants.readable("store")) }

fn which_are_stored(index: Index, digests: [Digest]) -> List<Bool> {
  :ok(answers) = index.look_up(digests) else panic("the index didn't answer")
  answers.map(answer => answer.is_stored)
}

test "a folder with no index gives an error, and not a list of missing layers" {
  expect open_store().look_up([digest(1)])
    == :failed(glue.LibraryError { message: "the folder has no index" })
}

test "the algorithm is part of a digest" {
  create_store()
  store([digest(1)])
  other: Digest = digest(1).replace("sha256", "blake3")
  expect which_are_stored(open_store(), [digest(1), other]) == [true, false]
}

test "nothing is lost as the table grows" {
  create_store()
  numbers = List.filled_by(20_000, number => number)
  store(numbers.filter(number => number % 2 == 0).map(number => digest(number)))
  expect which_are_stored(open_store(), numbers.map(number => digest(number)))
    == numbers.map(number => number % 2 == 0)
}

test "a removal hides no other digest, and lasts as the table grows" {
  create_store()
  numbers = List.filled_by(20_000, number => number)
  store(numbers[..5000].map(number => digest(number)))
  remove(numbers.filter(number => number % 3 == 0).map(number => digest(number)))
  store(numbers[5000..].map(number => digest(number)))
  expect which_are_stored(open_store(), numbers.map(number => digest(number)))
    == numbers.map(number => number >= 5000 or number % 3 != 0)
}

type Few = Int where 0 <= it < 40
type Step = add(List<Few>) | remove(List<Few>) | look_up(List<Few>) | rebuild

test "the index agrees with a set, through changes and rebuilds" (steps: List<Step>) {
  create_store()
  var model = Set<Int>(), index = open_store()
  for step in steps {
    match step {
      :add(numbers) => {
        store(numbers.map(number => digest(number)))
        for number in numbers { _ = model.add(number) }
      }
      :remove(numbers) => {
        remove(numbers.map(number => digest(number)))
        model.retain(number => not numbers.has(number))
      }
      :look_up(numbers) => {
        expect which_are_stored(index, numbers.map(number => digest(number)))
          == numbers.map(number => model.has(number))
      }
      :rebuild => index = open_store()
    }
  }
}

test "tasks that share an index each find what they've added" {
  create_store()
  store(List.filled_by(4900, number => digest(100 + number)))
  index = open_store()
  found = tasks.map(List.filled_by(8, number => number), number => {
    store([digest(number)])
    which_are_stored(index, [digest(number), digest(4999), digest(5000)])
  })

  expect found.all(answers => answers == [true, true, false])
}
