// Where each worker has been told to be.
import ./layout { Register }

pub const crew_size = 6
pub const names: [Str; crew_size] = ["Ana", "Ben", "Cleo", "Dev", "Eli", "Fay"]

pub type WorkerId = Int where 0 <= it < crew_size

pub const all_workers: [WorkerId; crew_size] = [0, 1, 2, 3, 4, 5]

pub type Post = register(Register) | kiosks | shelves | rest | off

pub type Posts { pub readonly of: [Post; crew_size] }
  // No register is given to two workers.
  claim every a in 0..crew_size {
    every b in 0..crew_size { a == b or @of[a] is not :register(_) or @of[a] != @of[b] }
  }

pub fn Posts.all_restocking() -> Posts { Posts { of: [:shelves; crew_size] } }

// Whoever had that register goes back to restocking.
pub fn Posts.assign(edit self, worker: WorkerId, post: Post) {
  claim @of[worker] == post
  claim every other in 0..crew_size {
    other == worker
      or @of[other]
        == if post is :register(_) and (old @of)[other] == post {
          :shelves
        } else {
          (old @of)[other]
        }
  }

  if post is :register(_) and @holder(post) is some(relieved) { @of[relieved] = :shelves }
  @of[worker] = post
}

pub fn Posts.holder(self, post: Post) -> WorkerId? { try @of.find(post) }

// A register is open from the moment that it's given to a worker, so its line can form while they
// walk over, and stays put while one cashier relieves another.
pub fn Posts.is_open(self, register: Register) -> Bool { @of.has(:register(register)) }

test "a register has one cashier, but any number can share another post" {
  var posts = Posts.all_restocking()
  posts.assign(0, :register(2))
  posts.assign(1, :register(2))
  posts.assign(2, :rest)
  posts.assign(3, :rest)
  expect posts.of == [:shelves, :register(2), :rest, :rest, :shelves, :shelves]
  expect posts.is_open(2) and not posts.is_open(0)
}
