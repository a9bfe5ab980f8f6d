2027-01-08T09:14:00.870Z PAY-7431 recv transfer from sending-bank
2027-01-08T09:14:00.882Z PAY-7431 note funds reserved
2027-01-08T09:14:00.890Z PAY-7431 send credit to receiving-bank attempt=1
2027-01-08T09:14:02.892Z PAY-7431 send credit to receiving-bank attempt=2
2027-01-08T09:14:03.240Z PAY-7431 recv accepted from receiving-bank
2027-01-08T09:14:03.251Z PAY-7431 send settled to sending-bank
2027-01-08T09:14:05.812Z PAY-7431 recv status-query from sending-bank
2027-01-08T09:14:05.820Z PAY-7431 send settled to sending-bank
