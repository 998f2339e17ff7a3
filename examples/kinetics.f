! Two routines that describe one block differently.
subroutine absorb
  parameter (ncomp = 3)
  real*8 conc(0:ncomp), ka, ke
  common /pk/ conc, ka, ke, nstep
end

subroutine elim
  implicit double precision (a-h, o-z)
  dimension tissue(3), rates(2), iwork(2)
  common /pk/ depot, tissue, rates, nstep
  equivalence (iwork(1), rates(2))
end
