// What a worker is doing, and how tired they are.
import ./clock { hour, minute }
import ./layout { Kiosk, Register }
import ./posts { Post }
import ./shelves { Aisle }

// How long it takes to get from one post to another.
pub const walk_seconds = 30

pub type Job =
  | walking(to: Post, seconds_left: Int)
  | checking(Register)
  | attending  // standing by at the self-checkouts
  | helping(Kiosk)
  | tidying  // in the aisles, with no case in hand
  | stocking(aisle: Aisle, effort: Int)
  | resting
  | off  // not in the shop

// The job that a worker begins on reaching a post.
pub fn Job.at(post: Post) -> Job {
  match post {
    :register(number) => :checking(number)
    :kiosks => :attending
    :shelves => :tidying
    :rest => :resting
    :off => :off
  }
}

// The post that this job is done at, or leads to.
pub fn Job.post(self) -> Post {
  match self {
    :walking(to, _) => to
    :checking(number) => :register(number)
    :attending | :helping(_) => :kiosks
    :tidying | :stocking(_, _) => :shelves
    :resting => :rest
    :off => :off
  }
}

claim every post: Post { Job.at(post).post() == post }

// `fatigue` is the seconds of work that a break or time off hasn't yet made up for.
pub data Worker { job: Job, fatigue: Size = 0, seconds_in_shop: Size = 0 }

pub const tired_after = 3 * hour + 30 * minute

// A second of rest makes up for this many of work.
const recovery = 10

pub fn Worker.is_tired(self) -> Bool { @fatigue >= tired_after }

// The effort that someone puts in each second.
pub type Pace = Int where it > 0

pub fn Worker.pace(self) -> Pace {
  if @is_tired() { 3 } else { 4 }
}

pub fn Worker.pass_second(edit self) {
  // Only time off or in the break room makes up for work. Any other second is work, even a walk.
  claim if @job is not :resting | :off { @fatigue == old @fatigue + 1 }
  claim if @job is :resting | :off { @fatigue == max(old @fatigue - 10, 0) }

  if @job is not :off { @seconds_in_shop += 1 }
  @fatigue = if @job is :resting | :off { max(@fatigue - recovery, 0) } else { @fatigue + 1 }
}
