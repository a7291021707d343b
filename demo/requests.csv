student,course
ann,MATH120
bo,MATH130
cy,BIO100
di,BIO100
eve,MATH110
fay,BIO100
