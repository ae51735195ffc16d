address,title,text,visits
/2019/05/12/tea/,Tea,Steep the leaves for four minutes,90
/2020/01/03/kettles/,Kettles,Descale with vinegar monthly,60
/2021/11/30/cups/,Porcelain cups,Thin porcelain keeps flavour bright and cools quickly,50
/2021/12/24/hours/,Christmas hours,Closed until January,40
/print/tea.html,Tea,Steep the leaves for four minutes,2
/tag/brewing/,Brewing,Posts with this label,9
/tag/teaware/,Teaware,Posts with this label,4
