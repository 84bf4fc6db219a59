000100* ACCOUNT EVENT FILE. FIXED, 48 BYTES. LAST CHANGED 11/1987.
000200 01  ACCOUNT-EVENT.
000300     05  ACCOUNT-NO            PIC 9(8).
000400     05  BRANCH                PIC XX.
000500     05  FLAG-1                PIC X.
000600     05  FLAG-2                PIC X.
000700     05  BALANCE               PIC S9(9)V99 COMP-3.
000800     05  MAIL-ADDRESS.
000900         10  STREET            PIC X(18).
001000         10  CITY              PIC X(10).
001100     05  MATURITY REDEFINES MAIL-ADDRESS.
001200         10  DUE-DATE          PIC 9(8) DATE FORMAT YYYYMMDD.
001300     05  PAYMENT REDEFINES MAIL-ADDRESS.
001400         10  AMOUNT            PIC S9(17)V99 COMP-3.
001500         10  FEE               PIC S9(3)V99 COMP-3.
001600     05  FILLER                PIC XX.
