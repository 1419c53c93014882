........................................
........................................
.S................C...................F.
##########^^^###########################
