# Stable Produce Buttons

An HTTP service on Postgres that lays out the picture menu of loose produce on each store's self-checkouts.
