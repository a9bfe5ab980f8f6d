# Payment Message Causality Chart

Charts one payment's messages from several machines' logs, ordered by cause and not by clock.

## Logs

Give one file for each machine. The machine is named after the file (`switch` for `logs/switch.log`), unless the log begins with `machine NAME`. Each line is one event, in the order that the machine did them:

    TIME PAYMENT send MESSAGE to MACHINE [attempt=N] [any remark]
    TIME PAYMENT recv MESSAGE from MACHINE [attempt=N] [any remark]
    TIME PAYMENT note [any remark]

- `TIME` is RFC 3339, as in `2027-01-08T09:14:02.120Z`. Blank lines and lines that begin with `#` are skipped.
- Sending the same `MESSAGE` to the same machine again is a retry, so give different messages different names.
- A send with no `attempt=` is numbered after the one before it, from 1. A receipt with `attempt=` is paired with that very send.
