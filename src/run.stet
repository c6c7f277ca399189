// What the server knows about one dry run.
import ./job { Job }

pub type Run { pub readonly job: Frozen<Job> }

pub fn Run.new(take job: Frozen<Job>) -> Run { Run { job } }
