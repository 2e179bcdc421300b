consignment,filing,answer,note
BL-102,1,reject,no invoice
