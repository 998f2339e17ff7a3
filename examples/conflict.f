subroutine dose
  real*8 amount(4), times(4), work(8)
  common /plan/ amount, times
  equivalence (work(1), amount(1))
  equivalence (work(4), times(1))
end
