# Supply Contract Rebate Trials

An HTTP service that shows what switching suppliers really costs a hospital group, once volume
tiers, share commitments and linked rebates are recalculated.
