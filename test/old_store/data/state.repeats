{A‹6<*XRQuÆx£­ö bbV&ª‰Æ5áì€øÝ