2027-01-08T09:14:02.104Z PAY-7431 note customer confirms EUR 250.00
2027-01-08T09:14:02.120Z PAY-7431 send transfer to switch
2027-01-08T09:14:07.121Z PAY-7431 note no answer after 5 s
2027-01-08T09:14:07.125Z PAY-7431 send transfer to switch
2027-01-08T09:14:12.127Z PAY-7431 note timed out, customer sees an error
2027-01-08T09:14:12.140Z PAY-7431 send status-query to switch
2027-01-08T09:14:12.655Z PAY-7431 recv settled from switch
2027-01-08T09:14:12.671Z PAY-7431 note account debited
