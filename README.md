# Therapy Minutes Ledger

An HTTP service on Postgres that compares the therapy minutes that each child got with the weekly
mandate in their plan.
