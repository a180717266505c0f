# Tonight's Date Checks

An HTTP service on Postgres that works out which supermarket shelves could still hold expiring goods.
