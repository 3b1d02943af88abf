# Paris closes a region while Tokyo, cut off, goes on selling there.
nodes paris tokyo

table regions
table customers city
table orders item
table notes text
reference customers.region -> regions deletion-wins
reference orders.customer -> customers child-wins
reference notes.customer -> customers deletion-wins

paris: insert regions south
paris: insert customers ann region=south city=Nice
paris: insert customers bob region=south city=Arles
paris: insert orders o1 customer=ann item=lamp
sync

cut tokyo
paris: delete regions south
tokyo: insert orders o2 customer=ann item="green tea"
tokyo: insert notes n1 customer=bob text="call on Monday"

heal
sync
show
