apply_title Borrow with no surprises
apply_intro Tell us what you need. Checking your rate won't affect your credit score.
amount Loan amount
income Yearly income
check_rate Check my rate
offer_title Your offer is ready
offer_intro You can borrow €8,000 over 36 months.
monthly €247.02 a month
small_print 7.2% APR, fixed. You repay €8,892.72 in all, with no fee for paying early.
accept Accept the offer
