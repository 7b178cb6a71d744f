# venn
Sizes and positions circles so that their overlaps approximate the true overlaps of your sets, and reports every region that the picture gets wrong.
