consignment,answer,delay_ms,note
BL-101,reject,300,no health certificate
BL-102,query,100,please send the invoice
