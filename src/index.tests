// These tests call the real C code, in a temporary folder.
import tasks
import ./samples { digest }

fn create_store() { samples.create_index(grants.writable("store"), []) }

fn store(digests: [Digest]) {
  expect DigestIndex.apply(grants.writable("store"), :add, digests) is :ok
}

fn remove(digests: [Digest]) {
  expect DigestIndex.apply(grants.writable("store"), :remove, digests) is :ok
}

fn open_store() -> Index { Index.open(grants.readable("store")) }

fn which_are_stored(index: Index, digests: [Digest]) -> List<Bool> {
  :ok(some(answers)) = index.look_up(digests) else panic("the index didn't answer")
  answers.map(answer => answer.is_stored)
}

test "a folder with no index gives an error, and not a list of missing layers" {
  expect open_store().look_up([digest(1)])
    == :failed(glue.LibraryError { message: "the folder has no index" })
}

test "the algorithm is part of a digest" {
  create_store()
  store([digest(1)])
  other: Digest = digest(1).replace("sha256", "blake3")
  expect which_are_stored(open_store(), [digest(1), other]) == [true, false]
}

test "nothing is lost as the table grows" {
  create_store()
  numbers = List.filled_by(20_000, number => number)
  store(numbers.filter(number => number % 2 == 0).map(number => digest(number)))
  expect which_are_stored(open_store(), numbers.map(number => digest(number)))
    == numbers.map(number => number % 2 == 0)
}

test "a removal hides no other digest, and lasts as the table grows" {
  create_store()
  numbers = List.filled_by(20_000, number => number)
  store(numbers[..5000].map(number => digest(number)))
  remove(numbers.filter(number => number % 3 == 0).map(number => digest(number)))
  store(numbers[5000..].map(number => digest(number)))
  expect which_are_stored(open_store(), numbers.map(number => digest(number)))
    == numbers.map(number => number >= 5000 or number % 3 != 0)
}

type Few = Int where 0 <= it < 40
type Step = add(List<Few>) | remove(List<Few>) | look_up(List<Few>) | rebuild

test "the index agrees with a set, through changes and rebuilds" (steps: List<Step>) {
  create_store()
  var model = Set<Int>(), index = open_store()
  for step in steps {
    match step {
      :add(numbers) => {
        store(numbers.map(number => digest(number)))
        for number in numbers { _ = model.add(number) }
      }
      :remove(numbers) => {
        remove(numbers.map(number => digest(number)))
        model.retain(number => not numbers.has(number))
      }
      :look_up(numbers) => {
        expect which_are_stored(index, numbers.map(number => digest(number)))
          == numbers.map(number => model.has(number))
      }
      :rebuild => index = open_store()
    }
  }
}

type Handful = Int where 0 <= it < 6

type Event =
  | add(List<Handful>)
  | remove(List<Handful>)
  | mark
  | begin(List<Handful>)  // Starts a replacement from this list, with the newest mark.
  | finish                // Finishes the replacement that has been waiting the longest.
  | rebuild

type Replacement { draft: Draft, since: Int, listed: List<Handful> }

// What changes, marks and replacements have to leave stored, with no file.
type Model {
  stored: Set<Int> = Set(),
  named_since_mark: Set<Int> = Set(),
  newest_mark: Int = 0,
  is_mark_good: Bool = false,
}

fn Model.change(edit self, numbers: [Handful], is_stored: Bool) {
  for number in numbers {
    _ = @named_since_mark.add(number)
    if is_stored { _ = @stored.add(number) } else { _ = @stored.swap_remove(number) }
  }
}

fn Model.replace(edit self, since: Int, listed: [Handful]) -> Bool {
  if since != @newest_mark or not @is_mark_good { return false }
  @is_mark_good = false
  @stored = @stored.intersection(@named_since_mark)
  for number in listed {
    if not @named_since_mark.has(number) { _ = @stored.add(number) }
  }

  true
}

test "the index agrees with a model, through marks and overlapping replacements" (
  events: List<Event>,
) {
  create_store()
  folder = grants.writable("store")
  layers = List.filled_by(6, number => number)
  var model = Model {}, index = open_store(), waiting = Deque<Replacement>()
  opening: List<Event> = [:add([0, 1, 2]), :mark, :begin([2, 3, 4])]
  for event in opening + events + [:finish] {
    match event {
      :add(numbers) => {
        store(numbers.map(number => digest(number)))
        model.change(numbers, is_stored: true)
      }
      :remove(numbers) => {
        remove(numbers.map(number => digest(number)))
        model.change(numbers, is_stored: false)
      }
      :mark => {
        model = Model {
          stored: model.stored,
          newest_mark: model.newest_mark + 1,
          is_mark_good: true,
        }

        expect DigestIndex.mark(folder) == :ok(model.newest_mark)
      }
      :begin(listed) => {
        begun = Draft.begin(folder, :replacement(model.newest_mark))
        expect (begun is :ok(_)) == model.is_mark_good
        :ok(draft) = take begun else continue
        var replacement = Replacement { draft, since: model.newest_mark, listed }
        replacement.draft.write(listed.map(number => digest(number)))
        waiting.push_back(replacement)
      }
      :finish => {
        Replacement { draft, since, listed } = waiting.pop_front() else continue
        expect (draft.publish() is :ok) == model.replace(since, listed)
      }
      :rebuild => index = open_store()
    }

    expect which_are_stored(index, layers.map(number => digest(number)))
      == layers.map(number => model.stored.has(number))
  }
}

test "tasks that share an index each find what they've added" {
  create_store()
  store(List.filled_by(4900, number => digest(100 + number)))
  index = open_store()
  found = tasks.map(List.filled_by(8, number => number), number => {
    store([digest(number)])
    which_are_stored(index, [digest(number), digest(4999), digest(5000)])
  })

  expect found.all(answers => answers == [true, true, false])
}
