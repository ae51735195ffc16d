# The trade page was written afresh.
/wholesale.html /trade/
