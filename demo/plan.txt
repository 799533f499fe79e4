# This stage ran once, at the top of the run.
stage index
  in .
  start index.start
  end index.done

# These two ran in every sample's folder. Each retry left another start marker.
stage align
  in samples/*
  start align.start.*
  end align.done
  after index

stage call
  in samples/*
  start call.start.*
  end call.done
  after align

stage merge
  in .
  start merge.start
  end merge.done
  after call
