mrs
ski skis skied skiing
