baseline v1 a1
stage v2 b2 epoch 1
report c1 b2 epoch 1
report c2 b2 epoch 1
report c3 b2 epoch 1
wait 30
report kiosk b2 epoch 1
report meter a1 epoch 1
