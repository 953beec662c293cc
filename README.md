# Debit Batch Screener

An HTTP service that screens batches of debits against each account's rolling seven-day limit.
