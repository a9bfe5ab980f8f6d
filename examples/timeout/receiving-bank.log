2027-01-08T09:14:11.530Z PAY-7431 recv credit from switch attempt=2
2027-01-08T09:14:11.702Z PAY-7431 note account credited
2027-01-08T09:14:11.710Z PAY-7431 send accepted to switch
2027-01-08T09:14:11.950Z PAY-7431 note payee notified
