address,title,text
/journal/,Latest,Recent stories
/journal/tea/,Brewing,Pour hot water slowly
/journal/kettles/,Kettles,Descale with vinegar monthly
/journal/porcelain/,Porcelain cups,Thin porcelain keeps flavour bright and cools quickly
