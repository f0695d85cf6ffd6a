// Decides which block a worker tries next.
import ./pairs { Block }

// A block that has outstanding pairs, and the languages in those pairs.
pub data Job { block: Block, languages: List<Text> }

fn Job.reused(self, loaded: Set<Text>) -> Int { @languages.count(language => loaded.has(language)) }

fn Job.is_ready(self, loaded: Set<Text>) -> Bool {
  @languages.all(language => loaded.has(language))
}

// Returns the position of the job to do next. Of equally good ones, that's the first.
pub fn choose(jobs: [Job], loaded: Set<Text>) -> Int? {
  claim (result is none) == jobs.is_empty()
  claim if result is some(at) { 0 <= at < jobs.size }

  // A worker never loads a list while there's a job that it could do without.
  claim if result is some(at) and any needed in jobs[at].languages { not loaded.has(needed) } {
    every job in jobs {
      any needed in job.languages { not loaded.has(needed) }
    }
  }

  // If it has to load some, it reuses as many as it can.
  claim if result is some(at) and any needed in jobs[at].languages { not loaded.has(needed) } {
    every job in jobs {
      job.languages.count(name => loaded.has(name))
        <= jobs[at].languages.count(name => loaded.has(name))
    }
  }

  jobs.find_where(job => job.is_ready(loaded)) else jobs.find_max_by(job => job.reused(loaded))
}
