8FЩ*№R¤TЙC®м†плУkРoЛ€ќg7іКEу­2