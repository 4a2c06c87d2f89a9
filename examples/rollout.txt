# A bad build is withdrawn, and its fix is promoted while one node is down.
baseline v1 a1a1

stage v2 b2b2 epoch 1
report c1 b2b2 epoch 1
report c2 dead epoch 1  # This canary didn't come up as it should.
wait 20
withdraw v2
wait 30

crash n3
stage v2.1 c3c3 epoch 1
report c1 c3c3 epoch 1
report c2 c3c3 epoch 1
report c4 c3c3 epoch 1
wait 60
show

restart n3
report kiosk c3c3 epoch 1 at n3  # n3 hasn't heard of the promotion yet.
wait 30
report kiosk c3c3 epoch 1 at n3
report meter a1a1 epoch 1
