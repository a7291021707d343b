course,edition
MATH110,calculus-7e
MATH120,calculus-7e
MATH120,calculus-8e
MATH130,calculus-8e
MATH130,calculus-9e
BIO100,biology-3e
