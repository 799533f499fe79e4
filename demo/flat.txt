# This stage ran once, at the top of the run.
stage index
  in .
  start index.start
  end index.done

# These two left all their markers in one folder, named after the sample.
stage align
  in logs
  start {sample}.align.start.*
  end {sample}.align.done
  after index

stage call
  in logs
  start {sample}.call.start.*
  end {sample}.call.done
  after align

stage merge
  in .
  start merge.start
  end merge.done
  after call
