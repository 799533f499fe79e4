// A run's schedule, as rebuilt from its markers.
import ./attempts { Attempt }
import ./plan { Plan }

// One stage in one task's folder. It has no attempts if it left no markers.
pub data Job { stage: Size, folder: List<Text>, attempts: List<Attempt> }

pub data Run { plan: Plan, jobs: List<Job> }
