student,barcode,status
ann,C101,reserved
bo,C102,reserved
cy,B201,collected
di,B202,reserved
