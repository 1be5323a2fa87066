# Recovered Data Disposal

A recovery shop's register of where customers' copies are kept. It plans the moves and wipes that
erase one job from shared disks. It's an HTTP service on Postgres 14 or later.
