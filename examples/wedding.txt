devices studio ann ben

# Ann picks two photos. Everyone hears of them, but one message is held up on the way.
pick ann veil
pick ann cake
send ann ben
settle

# Ben picks the veil on the train, while Ann removes both photos.
offline ben
pick ben veil
unpick ann veil
unpick ann cake
sync ann studio
show

# Ben is back. His pick wins, and the tombstones can go.
online ben
settle

# The old message turns up after a crash. The cake stays removed.
crash ben
restart ben
deliver 1
show
