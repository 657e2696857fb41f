# Quilt Piecing Order

Plans the order in which a quilt block's patches are sewn together.

    stet build
    tmp/main blocks/nine-patch.txt
