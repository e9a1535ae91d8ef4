part of job

// Each stream has done `step` words, and those before `next` have done one more.
spec fn Job.has_streamed(
  self,
  verdicts: [Bool],
  words: [u64],
  total: Int,
  stride: Int,
  step: Int,
  next: Int,
) -> Bool {
  opaque

  match self {
    :mark => every stream in 0..streams {
      every at in 0..words.size {
        if stream * stride <= at < stream * stride + step + Int(stream < next) {
          is_word(words[at], verdicts, 64 * at)
        }
      }
    }
    :count => total == range_list(0, streams).sum(stream => {
      count_before(verdicts, 64 * (stream * stride + step + Int(stream < next)))
        - count_before(verdicts, 64 * (stream * stride))
    })
  }
}

// The streams start with nothing done, and end with all the words before `streams * stride` done.
proof fn streams_start_and_end(job: Job, verdicts: [Bool], words: [u64], total: Int, stride: Int) {
  require stride >= 0
  claim job.has_streamed(verdicts, words, 0, stride, 0, 0)
  claim if job.has_streamed(verdicts, words, total, stride, stride, 0) {
    match job {
      :mark => every at in 0..min(streams * stride, words.size) {
        is_word(words[at], verdicts, 64 * at)
      }
      :count => total == count_before(verdicts, 64 * streams * stride)
    }
  }
}

proof fn one_more_word(
  job: Job,
  verdicts: [Bool],
  before: [u64],
  after: [u64],
  total: Int,
  added: Int,
  stride: Int,
  step: Int,
  stream: Int,
) {
  spec at = stream * stride + step

  require 0 <= step < stride, 0 <= stream < streams
  require job.has_streamed(verdicts, before, total, stride, step, stream)
  require match job {
    :mark => at < after.size
      and is_word(after[at], verdicts, 64 * at)
      and after.size == before.size
      and after == before.with_item_at(at, after[at])
    :count => added == count_before(verdicts, 64 * (at + 1)) - count_before(verdicts, 64 * at)
  }

  claim job.has_streamed(verdicts, after, total + added, stride, step, stream + 1)
  claim if stream + 1 == streams {
    job.has_streamed(verdicts, after, total + added, stride, step + 1, 0)
  }

  unfold job.has_streamed(verdicts, before, total, stride, step, stream)
}
