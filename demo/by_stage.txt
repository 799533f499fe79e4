# This stage ran once, at the top of the run.
stage index
  in .
  start index.start
  end index.done

# Each of these two has a folder of its own, with one inside it for every sample.
stage align
  in align/{sample}
  start align.start.*
  end align.done
  after index

stage call
  in call/{sample}
  start call.start.*
  end call.done
  after align

stage merge
  in .
  start merge.start
  end merge.done
  after call
