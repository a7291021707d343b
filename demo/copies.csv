barcode,edition
C101,calculus-7e
C102,calculus-8e
C103,calculus-9e
B201,biology-3e
B202,biology-3e
