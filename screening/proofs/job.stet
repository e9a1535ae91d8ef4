part of job

// Each of the four streams has done `step` words, and those before `stream` have done one more.
spec fn Job.has_streamed(
  self,
  verdicts: [Bool],
  words: [u64],
  total: Int,
  stride: Int,
  step: Int,
  stream: Int,
) -> Bool {
  (end0, end1, end2, end3) = (
    step + Int(stream > 0),
    stride + step + Int(stream > 1),
    2 * stride + step + Int(stream > 2),
    3 * stride + step + Int(stream > 3),
  )
  match self {
    :mark => every at in 0..words.size {
      if at < end0 or stride <= at < end1 or 2 * stride <= at < end2 or 3 * stride <= at < end3 {
        is_word(words[at], verdicts, 64 * at)
      }
    }
    :count => total
      == count_before(verdicts, 64 * end0)
        + count_before(verdicts, 64 * end1)
        - count_before(verdicts, 64 * stride)
        + count_before(verdicts, 64 * end2)
        - count_before(verdicts, 128 * stride)
        + count_before(verdicts, 64 * end3)
        - count_before(verdicts, 192 * stride)
  }
}
