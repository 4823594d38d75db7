// What a worker is doing.
import ./layout { Kiosk, Register }
import ./posts { Post }

// How long it takes to get from one post to another.
pub const walk_seconds = 30

pub type Job =
  | walking(to: Post, seconds_left: Int)
  | checking(Register)
  | attending  // standing by at the self-checkouts
  | helping(Kiosk)
  | tidying  // in the aisles, with no case in hand
  | resting

// The job that a worker begins on reaching a post.
pub fn Job.at(post: Post) -> Job {
  match post {
    :register(number) => :checking(number)
    :kiosks => :attending
    :shelves => :tidying
    :rest => :resting
  }
}

// The post that this job is done at, or leads to.
pub fn Job.post(self) -> Post {
  match self {
    :walking(to, _) => to
    :checking(number) => :register(number)
    :attending | :helping(_) => :kiosks
    :tidying => :shelves
    :resting => :rest
  }
}

pub data Worker { job: Job }

// The effort that a worker puts in each second.
pub const full_pace = 4

claim every post: Post { Job.at(post).post() == post }
